.history li { flex-wrap: wrap; align-items: baseline; row-gap: .125rem }
.history li > div { flex: 1 1 20rem }
.history :is(p, small) { max-width: none; white-space: normal }
.history time { font-size: .8125rem }
