<!doctype html>
<html lang="en" class="light">
<head>
  <meta charset="utf-8">
  <meta name="viewport" content="width=device-width, initial-scale=1">
  <meta name="description" content="A question-by-question key that names a folding carton's construction and draws its flat pattern, leaving any tearing until last.">
  <title>Name That Carton</title>
  %SCRIPTS%
  %STYLES%
</head>
<body></body>
</html>
