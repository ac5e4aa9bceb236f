.stays { display: grid; gap: .625rem }
.stays > button { justify-self: start }
.stay { display: grid; grid-template-columns: 1fr auto; gap: .25rem .5rem; align-items: start }
.stay > button { margin-top: 1.625rem }
