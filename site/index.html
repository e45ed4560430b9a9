<!doctype html>
<html lang="en">
<head>
  <meta charset="utf-8">
  <meta name="viewport" content="width=device-width, initial-scale=1">
  <title>Centering a Pot of Words</title>
  <meta name="description" content="Coil words around a spinning pot, and cancel its wobble with heavy and light letters.">
  %SCRIPTS%
  %STYLES%
</head>
<body></body>
</html>
