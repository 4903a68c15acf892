.designer {
  display: grid;
  grid-template-columns: repeat(auto-fill, minmax(12.5rem, 1fr));
  gap: 0.7rem 1.5rem;
  max-width: none;
  margin-top: 1rem;
  scroll-margin-top: 1rem;
}

h3 { grid-column: 1 / -1; font-size: 1.25rem }
.dial { display: grid; grid-template-columns: 1fr auto }
.dial input { grid-column: 1 / -1; width: 100% }
footer { grid-column: 1 / -1; display: flex; flex-wrap: wrap; align-items: center; justify-content: space-between }
footer p { flex: 1 1 15rem; margin: 0 }

/* This keeps its height as the tree shrinks or goes, or a slider would slip from under the pointer. */
.preview-room { min-height: min(100dvh - 16rem, 66rem) }

.preview {
  display: grid;
  grid-template-columns: minmax(0, 1fr);
  gap: 0.6rem;
  margin-top: 1rem;
  padding: 0.8rem;
  border-radius: 8px;
  background: var(--night);
}

.preview p { margin: 0 }

/* On a phone, the tree takes the dialog's margins too. */
@media (max-width: 480px) {
  .preview { margin-inline: -1.5rem; padding-inline: 0.5rem; border-radius: 0 }
}
