.welcome {
  display: grid;
  grid-template-columns: repeat(auto-fit, minmax(min(20rem, 100%), 1fr));
  gap: 2.5rem;
  place-content: center;
  align-items: center;
  max-width: 60rem;
  min-height: 100dvh;
  margin-inline: auto;
  padding: 1.5rem;
}
.name { display: flex; gap: .5rem; align-items: center; color: var(--primary-text); font-size: 1.25rem; font-weight: 700 }
.pitch { font: 700 clamp(2rem, 5vw, 3rem) / 1.1 var(--font-heading) }
ol { display: grid; gap: .5rem; padding-inline-start: 1.5rem; font-size: 1.1rem }
