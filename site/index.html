<!doctype html>
<html lang="en">
<head>
  <meta charset="utf-8">
  <meta name="viewport" content="width=device-width, initial-scale=1">
  <title>How Sure Is My Result</title>
  <meta name="description" content="Carry measurement errors through a formula, and see which measurement is most worth taking again.">
  %SCRIPTS%
  %STYLES%
</head>
<body></body>
</html>
