<!doctype html>
<html lang="en">
<head>
  <meta charset="utf-8">
  <meta name="viewport" content="width=device-width, initial-scale=1">
  <meta name="description" content="Stretch a neon schoolhouse into kites, until it is light enough to fly.">
  <title>The Schoolhouse Takes Off</title>
  %SCRIPTS%
  %STYLES%
</head>
<body></body>
</html>
