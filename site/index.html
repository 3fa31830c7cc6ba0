<!doctype html>
<html lang="en">
<head>
  <meta charset="utf-8">
  <meta name="viewport" content="width=device-width, initial-scale=1">
  <meta name="description" content="A puzzle: dial a number on a keypad that rearranges itself after every digit.">
  <title>The Restless Telephone</title>
  <link rel="icon" href="icon.svg" type="image/svg+xml">
  %SCRIPTS%
  %STYLES%
</head>
<body></body>
</html>
