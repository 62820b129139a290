.tag {
  position: absolute;
  top: clamp(0.9rem, var(--top), 100% - 0.9rem);
  translate: -50% -50%;
  display: block;
  padding: 0.15em 0.55em;
  border-radius: 1em;
  font: italic 600 max(0.8rem, 1.7cqw) / 1.25 var(--font-heading);
  white-space: nowrap;
  color: #2b3840;
  background: #fffaeab0;
  box-shadow: 0 0 0 1px #33424a40;
  cursor: pointer;
  transition: background-color 0.2s, color 0.2s;
}
.tag.ruled-out { text-decoration: line-through; opacity: 0.6 }
.tag:hover { background: #fff }
.tag:focus-visible { outline: 2px solid #1f66d0 }
.tag[aria-pressed="true"] { color: var(--gold); background: #12263a }
.tag.night { color: #8fa9bf; background: #0c1826; box-shadow: 0 0 0 1px #22394f }
.tag.night:hover, .tag.night[aria-pressed="true"] { color: #ffb450 }
.tag.night.nursery { color: #04222a; background: var(--glow); box-shadow: 0 0 1.5rem #5af0e180; opacity: 1 }

/* A small chart has room only for each cove's initial. */
@container (max-width: 32rem) {
  .tag { width: 1.6rem; padding: 0; line-height: 1.6rem; text-align: center }
  .tag span { display: none }
}
