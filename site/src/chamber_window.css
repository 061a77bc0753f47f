figure {
  container-type: inline-size;
  position: relative;
  display: flex;
  flex-direction: column;
  gap: 0;
  margin: 0;
  overflow: hidden;
  border: 7px solid transparent;
  border-radius: 2rem;
  background:
    radial-gradient(circle at 50% 45%, #0e2146, var(--night) 75%) padding-box,
    linear-gradient(150deg, #7f9cc4, #22345a 25%, #182647 60%, #55709c) border-box;
  box-shadow: 0 1rem 3rem #0008, inset 0 0 3rem #9be4ff22, inset 0 0 0 1px #000;
}

header {
  display: flex;
  flex-wrap: wrap;
  align-items: center;
  gap: 0.3rem 0.6rem;
  margin: 0;
  padding: 0.225rem 1rem;
  border-bottom: 1px solid var(--edge);
  background: #060c1ccc;
}

.seed { display: grid; flex: none; justify-items: center }
.seed small { color: var(--mist); font-size: 0.7rem; line-height: 1 }
#source { position: relative; width: 2.75rem; height: 2.25rem }

/* Either label fits this width, so that a press can't wrap the header and move the crystal. */
#shelf-button { width: 9.25em; padding-inline: 0 }

.lenses { max-width: 100%; margin-inline-start: auto }

@container (width < 40rem) {
  header { column-gap: 0.35rem; padding-inline: 0.6rem }
  header .small { padding-inline: 0.5rem; font-size: 0.8125rem }
}

@container (width < 38rem) {
  .lenses button { padding-inline: 0.4rem }
}

figcaption {
  display: grid;
  align-content: center;
  gap: 0.25rem;
  min-height: 3.75rem;
  margin: 0;
  padding: 0.3rem 1rem;
  border-top: 1px solid var(--edge);
  background: #060c1ccc;
  color: var(--foreground);
  font-size: 0.875rem;
  line-height: 1.25;
  text-align: center;
}

/* Here the crystal gets what height is left, so room is kept for an ancestry, lest a pick move it. */
@media (width >= 66rem) {
  figcaption { min-height: 6.6rem }

  @container (width < 33rem) {
    figcaption.roomy { min-height: 11.25rem }
  }
}

.ruler { color: var(--mist) }
.ruler.laid { color: #b6ff9e }
.ruler span { margin-inline: 0.4rem }
