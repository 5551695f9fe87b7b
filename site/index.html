<!doctype html>
<html lang="en">
<head>
  <meta charset="utf-8">
  <meta name="viewport" content="width=device-width, initial-scale=1">
  <title>One Golden Initial</title>
  <meta name="description" content="A word puzzle: group headless words so that one gilded letter begins several lines at once.">
  <meta name="theme-color" content="#151a2c">
  <link rel="icon" href="./icon.svg">
  %SCRIPTS%
  %STYLES%
</head>
<body></body>
</html>
