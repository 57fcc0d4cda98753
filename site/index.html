<!doctype html>
<html lang="en">
<head>
  <meta charset="utf-8">
  <meta name="viewport" content="width=device-width, initial-scale=1">
  <title>Towels Before Dawn</title>
  <meta name="description" content="A logic puzzle: work out the order in which the pool loungers were claimed.">
  %SCRIPTS%
  %STYLES%
</head>
<body></body>
</html>
