textarea {
  display: block;
  width: 100%;
  height: clamp(9rem, 27vh, 20rem);
  max-height: none;
  field-sizing: fixed;
  font: 0.75rem/1.55 var(--mono);
  white-space: pre;
}

textarea:placeholder-shown { height: clamp(11rem, 44vh, 24rem); white-space: pre-wrap; }

.try {
  display: grid;
  gap: 0.6rem;
  justify-items: start;
  padding: 0.75rem;
  border-radius: var(--radius);
  background: var(--selected);
  font-size: 0.8125rem;
}

.hint code { white-space: nowrap; }

@media (max-width: 60rem) {
  textarea, textarea:placeholder-shown { height: 10rem; }
}
