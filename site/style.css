@import "stet/look";

@palette { color: #f0b070; gray: warm; }

:root {
  --font-heading: "Iowan Old Style", "Palatino Linotype", Palatino, Georgia, serif;
  --cream: #fff3dd;
  --dim: #fff3ddb8;
  --glass: #170f1cd9;
}

html, body { margin: 0; height: 100%; overflow: hidden; background: #170f1c; }

/* The country takes every pinch for itself, so a page that had grown could never be pinched back. */
* { touch-action: pan-x pan-y; }

main { color: var(--cream); user-select: none; -webkit-user-select: none; }
canvas { position: fixed; inset: 0; width: 100%; height: 100%; max-width: none; touch-action: none; cursor: crosshair; }

.notice { position: fixed; inset: 45% 0 auto; text-align: center; }

/* The bar along the top. */

main > header {
  position: fixed;
  inset: 0 0 auto;
  display: flex;
  flex-wrap: wrap;
  justify-content: space-between;
  gap: 2px 24px;
  padding: 12px 20px 28px;
  background: linear-gradient(#170f1cd8, #170f1ca0 60%, transparent);
  pointer-events: none;
}

h1 { margin: 0; font: 500 1.5rem/1.2 var(--font-heading); }
hgroup p { margin: 0; font-size: 0.8rem; color: var(--dim); }

.totals { display: flex; align-items: start; font-variant-numeric: tabular-nums; white-space: nowrap; }
.totals dl { display: flex; gap: 0; margin: 0; }
.totals div { position: relative; display: flex; flex-direction: column-reverse; min-width: 5.4rem; padding: 0 0.7rem; text-align: center; }
.totals dt { font-size: 0.72rem; color: var(--dim); }
.totals dd { margin: 0; font-size: 1.2rem; line-height: 1.45; font-weight: 600; }
.requests div::before { position: absolute; top: 0.2rem; left: -0.3rem; color: var(--dim); }
.requests div:nth-child(2)::before { content: "="; }
.requests div:is(:nth-child(3), :nth-child(4))::before { content: "+"; }
.savings { padding-left: 0.3rem; border-left: 1px solid #fff3dd40; }
.savings dd { color: #ffd78a; }

/* The bar along the bottom. */

main > footer {
  position: fixed;
  inset: auto 0 0;
  display: grid;
  justify-items: center;
  gap: 4px;
  padding: 0 6px 10px;
  pointer-events: none;
}

.hint { margin: 0; padding: 0 10px; border-radius: 10px; background: #170f1c99; font-size: 0.8rem; text-align: center; }
.tools { display: flex; flex-wrap: wrap; justify-content: center; gap: 4px 8px; }
.tools > div { display: flex; gap: 2px; padding: 4px; border-radius: 14px; background: var(--glass); pointer-events: auto; }

.tools button {
  display: grid;
  justify-items: center;
  gap: 1px;
  min-width: 3.3rem;
  padding: 5px 8px 3px;
  border-radius: 10px;
  color: var(--cream);
  cursor: pointer;
}

.tools button svg { width: 21px; height: 21px; }
.tools button span { font-size: 0.68rem; color: var(--dim); white-space: nowrap; }
.tools button:hover { background: #fff3dd14; }
.tools button[aria-pressed="true"] { background: #fff3dd22; box-shadow: inset 0 0 0 1.5px currentColor; }

/* Words that are pinned to the land. */

.caption {
  position: fixed;
  left: clamp(7em, var(--x), 100% - 7em);
  translate: -50% 0;
  margin: 0;
  padding: 1px 9px;
  border-radius: 1rem;
  background: var(--glass);
  font-size: 0.78rem;
  font-weight: 600;
  white-space: nowrap;
  pointer-events: none;
}

/* A note stands above its relay, or hangs below if it would meet the top bar. Either way it keeps to
   the window, and between the bars. In `translate`, 100% is the note's own size. */
.note {
  --above: calc(var(--y) - 22px - 100%);
  --below: calc(var(--foot) + 22px);
  /* This is huge if there's no room above, and is otherwise negative. */
  --cramped: calc((var(--top-bar) - var(--above)) * 100000);
  position: fixed;
  left: 0;
  top: 0;
  width: max-content;
  translate:
    clamp(4px, var(--x) - 50%, 100vw - 100% - 4px)
    clamp(var(--top-bar), max(var(--above), min(var(--below), var(--cramped))), 100dvh - var(--bottom-bar) - 100% - 4px);
  padding: 6px 11px;
  border-radius: 9px;
  background: #170f1cf0;
  font-size: 0.78rem;
  pointer-events: none;
}

.note p { margin: 0; }
.note p + p { font-weight: 600; }

/* The help dialog. Only its words scroll, so Close stays in view on a strip of its own. */

.help { width: min(44rem, 100% - 2rem); max-width: none; padding: 0; }
.help[open] { display: flex; flex-direction: column; gap: 0; }
.help .words { display: grid; gap: 1rem; margin: 0; padding: 1.5rem; overflow-y: auto; }
.help .words > * { margin: 0; }
.help h2 { font-family: var(--font-heading); font-weight: 500; outline: none; }
.help p, .help li, .help dl { font-size: 0.88rem; }
.help dl { display: grid; grid-template-columns: repeat(auto-fill, minmax(8.2rem, 1fr)); gap: 0 1.4rem; }
.help footer { margin: 0; padding: 0.75rem 1.5rem; border-top: 1px solid #fff3dd26; }
.legend { display: grid; gap: 0.7rem; padding: 0; list-style: none; }
.legend li { display: grid; grid-template-columns: 3rem 1fr; gap: 0.9rem; align-items: center; margin: 0; }
.legend svg { justify-self: center; width: 1.6rem; height: 1.6rem; }
.legend .call { border-top: 2px dashed #2fd0ff; }
.legend .echo { height: 14px; border-radius: 7px; background: #ffc933; box-shadow: 0 0 12px #ffc93399; }
.legend .ash { border-top: 4px dotted #bcbcc0; }
.legend .storehouse {
  height: 2.2rem;
  background: linear-gradient(#30c4bc 52%, #fff3dd 0);
  clip-path: polygon(50% 0, 64% 22%, 80% 22%, 100% 52%, 90% 52%, 90% 100%, 62% 100%, 62% 66%, 38% 66%, 38% 100%, 10% 100%, 10% 52%, 0 52%, 20% 22%, 36% 22%);
}

/* Each bar has to keep to one row, or it would cover the country. */
@media (max-width: 1100px) {
  hgroup p { display: none; }
  h1 { font-size: 1.25rem; }
  .totals div { min-width: 4.1rem; padding: 0 0.45rem; }
  .totals dd { font-size: 1.05rem; }
  .tools button { min-width: 2.5rem; padding-inline: 4px; }
}

@media (max-width: 820px) {
  .hint { font-size: 0.7rem; }
  main > header { justify-content: center; padding: 6px 8px 20px; }
  h1 { font-size: 1.05rem; }
  .totals { width: 100%; justify-content: center; }
  .totals dd { font-size: 0.95rem; }
  .totals dt { font-size: 0.64rem; }
  .requests div::before { top: 0; }
  .tools button { min-width: min(2.5rem, (100vw - 80px) / 14); padding: 7px 0; }
  .tools button span { display: none; }
  .caption { padding: 0 6px; font-size: 0.64rem; }
}

/* Here the tools take two rows, as room_in expects, and the longer has eight buttons. */
@media (width < 600px) {
  .tools button { min-width: min(2.5rem, (100vw - 52px) / 8); }
}

/* On a phone, the last three figures take a slim row of their own, and the help is set closer. */
@media (max-width: 540px) {
  .totals { flex-direction: column; align-items: center; }
  .savings { padding: 0; border: 0; }
  .savings div { flex-direction: row-reverse; align-items: baseline; gap: 0.25rem; min-width: 0; padding: 0 0.3rem; }
  .savings dd { font-size: 0.8rem; }
  .help .words, .help footer { padding-inline: 1rem; }
  .help p, .help li, .help dl { font-size: 0.8rem; }
  .legend li { grid-template-columns: 2.2rem 1fr; gap: 0.7rem; }
}
