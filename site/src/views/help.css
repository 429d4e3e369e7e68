h2 { outline: none }
ol, ul { margin: 0; padding-left: 1.3rem }
