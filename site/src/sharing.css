h2 {
  overflow-wrap: anywhere;
}

textarea {
  width: 100%;
  background: var(--well);
  color: var(--cream);
  resize: none;
  word-break: break-all;
}
