aside {
  padding: 0.6rem 1rem;
  border: 1px dashed color-mix(in srgb, var(--primary) 50%, transparent);
  border-radius: 0.8rem;
  background: color-mix(in srgb, var(--primary) 7%, var(--background));
}

p { flex: auto; margin: 0 }

@media (max-width: 36rem) {
  label { width: 100% }
}
