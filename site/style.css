body { margin: 0; background: #f6f5f1; color: #1d2430; font: 1rem/1.4 system-ui, sans-serif; }
main { max-width: min(54rem, 88vh); margin: 1rem auto; padding: 0 1rem; }
h1 { margin: 0; font-size: 1.4rem; }
p { margin: 0.5rem 0; }
label { display: inline-flex; gap: 0.5rem; align-items: center; margin: 0.5rem 1.5rem 0 0; }

/* Their heights are fixed, so that a new line doesn't move the boxes under the pointer. */
.said, .written {
  display: flex;
  flex-direction: column-reverse;
  height: 2.8em;
  overflow-y: auto;
  padding: 0.3rem 0.6rem;
  background: white;
  white-space: pre-wrap;
  overflow-wrap: anywhere;
}
.said { height: 4.2em; background: #e4f3e6; }
.said ol { margin: 0; }
.written { font-size: 1.3rem; }

svg { display: block; width: 100%; background: white; cursor: crosshair; touch-action: none; user-select: none; }
svg * { pointer-events: none; }
rect { stroke: rgb(29 36 48 / 25%); stroke-width: 0.5; }
line, circle { fill: none; stroke: rgb(29 36 48 / 60%); }
text { fill: #1d2430; font-family: ui-monospace, monospace; }
text.ending { font-weight: bold; }
