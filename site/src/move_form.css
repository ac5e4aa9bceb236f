.picker .two-lines { min-width: 0; padding-block: .25rem; white-space: normal }
