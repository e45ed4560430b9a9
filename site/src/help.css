h2 { outline: none }
p { margin: 0 }
