h1 { font-size: 2.3rem; letter-spacing: -0.02em }
hgroup p { font-size: 1.1rem }
.earlier { margin-top: 2.5rem }
.details .earlier { margin-top: 0 }
.earlier p { font-size: 1rem }
header + .row { margin-top: -1rem }

.survey {
  display: grid;
  grid-template: "showcase" "aside" "details" / minmax(0, 1fr);
  gap: 1.5rem 2.25rem;
  align-items: start;
}

@media (min-width: 58rem) {
  .survey { grid-template: "showcase aside" auto "details aside" 1fr / minmax(0, 1fr) 23rem }
}

.showcase { grid-area: showcase }
.details { grid-area: details; --gap: 1.5rem }
aside { grid-area: aside }

.specs { display: flex; flex-wrap: wrap; gap: 0.75rem 2.5rem }
.specs dt { color: var(--muted-foreground); font-size: 0.8rem }
.specs dd { display: flex; gap: 0.5rem; align-items: center; min-height: 2.2rem; margin: 0; font-weight: 600 }
.story { max-width: 70ch; white-space: pre-wrap; line-height: 1.65 }
