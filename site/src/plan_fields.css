.title-and-date { display: flex; flex-wrap: wrap; gap: 1rem }
.title-and-date > :global(:first-child) { flex: 1 1 16rem }

.week { display: flex; flex-wrap: wrap; gap: 0.4rem 1rem; padding: 0; border: 0 }
.week legend { margin-bottom: 0.4rem; padding: 0 }

.participant {
  display: grid;
  grid-template-columns: 1fr 5rem auto 2rem;
  align-items: center;
  gap: 0.5rem;
}
.allowance input { width: 100%; text-align: end }
.budget { max-width: none }
