<!doctype html>
<html lang="en">
<head>
  <meta charset="utf-8">
  <meta name="viewport" content="width=device-width, initial-scale=1">
  <title>The Perils of Six Bells</title>
  <meta name="description" content="Six bells compose their way home without repeating an order, in a silent melodrama.">
  %SCRIPTS%
  %STYLES%
</head>
<body></body>
</html>
