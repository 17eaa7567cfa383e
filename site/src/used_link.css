p { outline: none; scroll-margin: 1rem }
