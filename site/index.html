<!doctype html>
<html lang="en">
<head>
  <meta charset="utf-8">
  <meta name="viewport" content="width=device-width, initial-scale=1">
  <title>The Troll's Opening Number</title>
  <meta name="description" content="Appraise twelve carts at a toll bridge, and find out how far a troll's meaningless number drags yours.">
  <meta name="theme-color" content="#17292b">
  <link rel="icon" href="/cheese.svg">
  %SCRIPTS%
  %STYLES%
</head>
<body></body>
</html>
