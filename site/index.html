<!doctype html>
<html lang="en">
<head>
  <meta charset="utf-8">
  <meta name="viewport" content="width=device-width, initial-scale=1">
  <meta name="description" content="Lunch, dinner and takeout menus from one list of dishes.">
  <link rel="icon" href="/icon.svg">
  <title>Menu Composer</title>
  %SCRIPTS%
  %STYLES%
</head>
<body></body>
</html>
