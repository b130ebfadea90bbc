<!doctype html>
<html lang="en">
<head>
  <meta charset="utf-8">
  <meta name="viewport" content="width=device-width, initial-scale=1">
  <title>Reading the Mirage</title>
  <meta name="description" content="A puzzle of bent light. Work out the layers of desert air, and what is really behind them.">
  %SCRIPTS%
  %STYLES%
</head>
<body></body>
</html>
