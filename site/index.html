<!doctype html>
<html lang="en">
<head>
  <meta charset="utf-8">
  <meta name="viewport" content="width=device-width, initial-scale=1">
  <title>Barely Enough Coaster</title>
  <meta name="description" content="Draw any looping line, and ride it as a roller coaster that only just makes it.">
  %SCRIPTS%
  %STYLES%
</head>
<body></body>
</html>
