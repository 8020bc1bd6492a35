.brief { display: flex; flex-wrap: wrap; align-items: center; gap: 0.3rem 1.25rem }
header { display: flex; flex-wrap: wrap; align-items: center; gap: 0.3rem 1rem; width: 100% }
.tools { display: flex; flex-wrap: wrap; gap: 0.35rem }
.story { flex: 1 1 21rem; align-self: start }
h2 { flex: 1 1 12rem; min-width: 0; margin: 0; font-size: 1.4rem; white-space: pre-wrap; overflow-wrap: anywhere }
h2 small { margin-right: 0.3rem; color: var(--primary-text); font-size: inherit; font-weight: 400 }
p { margin: 0; line-height: 1.4 }

.recipes { display: flex; flex-wrap: wrap; gap: 0.4rem; max-width: 100% }
.recipe {
  display: flex;
  align-items: center;
  gap: 0.3rem;
  max-width: 100%;
  padding: 0.35rem 0.25rem 0.35rem 0.45rem;
  border: 1px solid var(--rule);
  border-radius: 0.6rem;
  background: var(--paper);
}
.recipe p { margin: 0 0.4rem; font-size: 0.8rem }
h3 { display: grid; justify-items: center; margin: 0; font-size: 0.85rem }
ol { display: flex; align-self: stretch; margin: 0; padding: 0; list-style: none }
li { display: grid; align-content: start; justify-items: center; gap: 0.15rem; min-width: 1.6rem; padding: 0 0.2rem; border-left: 1px solid var(--rule) }
.age { color: var(--muted-foreground); font-size: 0.72rem; font-weight: 700; white-space: nowrap }
.job { display: grid; justify-items: center; font-size: 0.68rem; line-height: 1.15 }
.job-turn { color: var(--turn) }
.job-wash { color: var(--wash) }
.job-ship { color: var(--ship) }

@media (width < 46rem) {
  h2 small { display: block; font-size: 0.9rem }
  .recipes, .recipe, ol, li { flex: auto }
}
