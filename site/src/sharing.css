textarea {
  width: 100%;
  background: var(--well);
  color: var(--cream);
  resize: none;
  word-break: break-all;
}
