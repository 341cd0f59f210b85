<!doctype html>
<html lang="en">
<head>
  <meta charset="utf-8">
  <meta name="viewport" content="width=device-width, initial-scale=1">
  <title>Every Vote a Chance</title>
  <link rel="icon" href="/hat.svg">
  %SCRIPTS%
  %STYLES%
</head>
<body></body>
</html>
