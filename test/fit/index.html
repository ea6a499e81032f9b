<!doctype html>
<meta charset="utf-8">
<title>Does it fit?</title>
<iframe style="border: 0"></iframe>
<script type="module" src="windows.js"></script>
