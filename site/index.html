<!doctype html>
<html lang="en">
<head>
  <meta charset="utf-8">
  <meta name="viewport" content="width=device-width, initial-scale=1">
  <title>Slide the Straightedge</title>
  <link rel="icon" href="/level.svg">
  %SCRIPTS%
  %STYLES%
</head>
<body></body>
</html>
