/* Whatever the font, a tag has to stay within the room that placing/tags.stet leaves for it. */
.tag {
  --cell: calc(100cqw / 96);
  position: absolute;
  left: calc(var(--wide-x) * var(--cell));
  top: calc(var(--wide-y) * var(--cell));
  max-width: calc(22 * var(--cell));
  overflow: hidden;
  text-overflow: ellipsis;
  translate: -50% -50%;
  display: block;
  padding: 0.15em 0.55em;
  border-radius: 1em;
  font: italic 600 clamp(1.7cqw, 0.8rem, 2.4 * var(--cell)) / 1.25 var(--font-heading);
  white-space: nowrap;
  color: #2b3840;
  background: #fffaeab0;
  box-shadow: 0 0 0 1px #33424a40;
  cursor: pointer;
  transition: background-color 0.2s, color 0.2s;
}
.tag.ruled-out { text-decoration: line-through; opacity: 0.6 }
.tag:hover { background: #fff }
.tag:focus-visible { outline: 2px solid #1f66d0 }
.tag[aria-pressed="true"] { color: var(--gold); background: #12263a }
.tag.night { color: #8fa9bf; background: #0c1826; box-shadow: 0 0 0 1px #22394f }
.tag.night:hover, .tag.night[aria-pressed="true"] { color: #ffb450 }
.tag.night.nursery { color: #04222a; background: var(--glow); box-shadow: 0 0 1.5rem #5af0e180; opacity: 1 }

/* On a large chart a name takes fewer cells, which leaves it more places to go. */
@container (min-width: 47rem) {
  .tag {
    left: calc(var(--slim-x) * var(--cell));
    top: calc(var(--slim-y) * var(--cell));
    max-width: calc(15 * var(--cell));
    font-size: 1.7cqw;
  }
}

/* A small chart has room only for each cove's initial. */
@container (max-width: 32rem) {
  .tag {
    --diameter: min(1.6rem, 8.2 * var(--cell));
    left: calc(var(--initial-x) * var(--cell));
    top: calc(var(--initial-y) * var(--cell));
    width: var(--diameter);
    padding: 0;
    font-size: calc(var(--diameter) / 2);
    line-height: var(--diameter);
    text-align: center;
  }
  .tag span { display: none }
}
