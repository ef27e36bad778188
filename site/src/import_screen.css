textarea { height: 20rem; font-family: ui-monospace, monospace; font-size: .8125rem; white-space: pre; field-sizing: fixed }
