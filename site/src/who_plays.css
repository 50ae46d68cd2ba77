h2, p, footer { margin: 0 }
form { gap: 0.75rem }
.names { display: grid; grid-template-columns: repeat(auto-fit, minmax(11rem, 1fr)); gap: 0.5rem }
input { border-left: 0.5rem solid var(--paint) }
[role="alert"] { color: var(--alarm); overflow-wrap: anywhere }
footer button:not(.primary) { background: #ffffff24 }

@media (height < 400px) {
  .who-plays { padding: 0.75rem 1rem }
  form { gap: 0.4rem }
  footer { padding: 0; border: 0 }
  [role="alert"] { font-size: 0.85em }
}

@media (forced-colors: active) {
  input { forced-color-adjust: none; border-color: FieldText FieldText FieldText var(--paint); outline-color: Highlight; background: Field; color: FieldText }
  input::placeholder { color: GrayText }
}
