form { --code-min-height: 14rem; --code-max-height: 14rem }
select { width: auto }
p { margin: 0 }
