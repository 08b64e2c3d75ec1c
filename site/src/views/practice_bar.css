aside {
  padding: 0.6rem 1rem;
  border: 1px dashed color-mix(in srgb, var(--primary) 50%, transparent);
  border-radius: 0.8rem;
  background: color-mix(in srgb, var(--primary) 7%, var(--background));
}

p { flex: 1 1 14rem; margin: 0 }
label { margin-right: 0.5rem }

@media (max-width: 36rem) {
  label { width: 100% }
}
