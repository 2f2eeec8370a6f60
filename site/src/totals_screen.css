.figure {
  display: flex;
  align-items: center;
  flex-direction: row-reverse;
  justify-content: space-between;
  gap: 0.75rem;
  padding-block: 0.5rem;
}
.figure > span { min-width: 2ch; text-align: end }
.bar { display: flex; width: clamp(6rem, 50vw - 20rem, 22rem); height: 1.25rem }
.bar > div {
  border-radius: 4px;
  background-color: var(--fill, var(--person));
  print-color-adjust: exact;
}
