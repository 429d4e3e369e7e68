h2 { outline: none }
ol, ul { margin: 0 }
