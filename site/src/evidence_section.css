.stack { --gap: 0.6rem }
.exhibits:empty { display: none }
