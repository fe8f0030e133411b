.list > li { align-items: center; column-gap: 0.75rem }
form.card { max-width: none }
.addresses { display: grid; gap: 0.35rem }
