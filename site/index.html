<!doctype html>
<html lang="en">
<head>
  <meta charset="utf-8">
  <meta name="viewport" content="width=device-width, initial-scale=1">
  <meta name="description" content="Key cards die above some floor of this hotel. Find it with three spares before dawn, against a hotel that picks the worst answer.">
  <meta name="theme-color" content="#0b1029">
  <link rel="icon" href="/icon.svg">
  <title>The Thirtieth Floor Problem</title>
  %SCRIPTS%
  %STYLES%
</head>
<body></body>
</html>
