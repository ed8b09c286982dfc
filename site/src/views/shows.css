.choices { --gap: 0.6rem }
.choices :global(button) { width: 100%; min-height: 2.6rem }
.choices p { margin-bottom: 0.5rem }
