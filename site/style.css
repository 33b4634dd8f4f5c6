@import "stet/look";

@palette { color: #f2b45c }

:root {
  color-scheme: dark;
  --font-story: "Iowan Old Style", "Palatino Linotype", Palatino, Georgia, "Liberation Serif", serif;
  --wall: #1e2150;
  --night: #14142e;
  --raised: #23234a;
  --edge: #3b3a6b;
  --cream: #f6ecd9;
  --hush: #aeabd0;
  --lamp: #f6c273;
  --rose: #f58fa8;
  --mint: #96e0be;
}

html, body { background: var(--night); color: var(--cream); }
body { container: page / inline-size; }
h1, h2, h3 { font-family: var(--font-story); }
h1, h2, h3, p { margin: 0; }

/* The room: the picture, and the bedside where the words are. It has three layouts, and each only
   chooses the sizes for this one grid. */

.bedroom {
  display: grid;
  grid-template: var(--rows) / var(--columns);
  height: 100dvh;
  min-height: var(--least-height);
  color: var(--cream);

  /* In a wide window they're side by side. */
  --columns: minmax(0, 1fr) clamp(24rem, 36vw, 34rem);
  --rows: minmax(0, 1fr);
  --rows-below-notice: minmax(20rem, 1fr);
  --least-height: 22rem;
}

/* In a tall window the picture goes on top, and takes what the words can spare. It also gives up the
   room for the notice. */
@media (orientation: portrait) {
  .bedroom {
    --picture: min(86vw, max(33dvh, 100dvh - 34rem));
    --columns: minmax(0, 1fr);
    --rows: var(--picture) minmax(0, 1fr);
    --rows-below-notice: minmax(4rem, 1fr) calc(max(100dvh, var(--least-height)) - var(--picture));
    --least-height: 40rem;
  }
}

/* With large text the picture gives up its room first, and then the page scrolls. */
@container page (width < 17.5rem) {
  .bedroom {
    --columns: minmax(0, 1fr);
    --rows: minmax(3.5rem, 20dvh) minmax(min-content, 1fr);
    --rows-below-notice: var(--rows);
    --least-height: 0;
  }
}

/* While the game is unsaved, a notice has the top of the window to itself, and the room scrolls
   below it. */
.unsaved { anchor-name: --unsaved; padding: 0.3rem 0.5rem; background: var(--rose); color: var(--night); font-size: 0.85rem; line-height: 1.2; text-align: center; }
body:has(.unsaved) { display: flex; flex-direction: column; height: 100dvh; }
.unsaved ~ .bedroom { flex: 1; grid-template-rows: var(--rows-below-notice); min-height: 0; overflow-y: auto; }

.picture { container-type: size; overflow: hidden; background: var(--wall); }

/* A name keeps the spaces that are inside it. */
.bedside { display: flex; flex-direction: column; min-height: 0; background: var(--night); white-space: pre-wrap; }
.bedside > header { display: flex; justify-content: space-between; align-items: center; padding: 1.1rem 1.75rem 0.9rem; border-bottom: 1px solid var(--raised); }
.bedside > footer { display: grid; gap: 0.6rem; padding: 1rem 1.75rem 1.25rem; border-top: 1px solid var(--raised); }
.bedside h2 { font-size: 1.6rem; font-weight: 400; }
.bedside h2 small { margin-left: 0.3rem; color: var(--hush); font-size: 1rem; font-style: italic; }

.nights { display: flex; gap: 0.45rem; margin-top: 0.5rem; }
.nights i { width: 0.6rem; height: 0.6rem; border-radius: 50%; background: var(--raised); }
.nights i:nth-child(8) { margin-left: 0.6rem; }
.nights .past { background: #7c76b3; }
.nights .tonight { background: var(--lamp); box-shadow: 0 0 0.6rem var(--lamp); }

/* Buttons. */

button.primary { min-height: 3rem; border: 0; border-radius: 1.5rem; background: var(--lamp); color: #2b1c08; font-size: 1rem; }
button.primary:hover { background: #ffd592; }
.secondary { min-height: 3rem; border: 1px solid var(--lamp); border-radius: 1.5rem; background: none; color: var(--lamp); font-size: 1rem; }
.secondary:hover { background: var(--raised); }
.button-row { display: flex; gap: 0.6rem; }
.button-row button { flex: 1; }

/* The words of the night. */

.words {
  display: flex;
  flex: 1;
  flex-direction: column;
  gap: 0.75rem;
  min-height: 0;
  padding: 1.25rem 1.75rem;
  overflow-y: auto;
  outline-offset: -3px;
  scrollbar-color: var(--edge) transparent;
}

.words > * { animation: appear 0.5s backwards; }
@keyframes appear { from { opacity: 0; } }

.welcome { justify-content: safe center; gap: 1.1rem; font: 1.2rem/1.5 var(--font-story); }
.welcome h1 { margin-bottom: 0.5rem; font-size: clamp(2.2rem, 4.4vw, 3.6rem); font-weight: 400; line-height: 1.02; }
.welcome h1 em { display: block; color: var(--lamp); }
.lost-save { color: var(--rose); font: italic 1.05rem/1.4 var(--font-story); text-align: center; }

.today, .who { padding: 0.85rem 1rem; border-radius: 0.75rem; background: var(--raised); font: 1.05rem/1.45 var(--font-story); }
.today h3 { display: flex; align-items: center; gap: 0.45rem; margin-bottom: 0.35rem; color: var(--hush); font: 600 0.85rem var(--font-sans); }
.today.good h3, .outlook.good { color: var(--lamp); }
.today.hard h3, .outlook.hard { color: #9cc4ff; }

.tip { display: flex; gap: 0.5rem; color: var(--hush); font-size: 0.85rem; line-height: 1.4; }
.tip svg { flex: none; margin-top: 0.15em; color: var(--lamp); }

.line, .attempt { font: 1.15rem/1.42 var(--font-story); }
.line.changed { color: var(--mint); }
.attempt { color: var(--hush); }
.attempt del { background: none; color: inherit; text-decoration-color: var(--rose); text-decoration-thickness: 1px; }
.aside { color: var(--hush); font: italic 1.02rem/1.4 var(--font-story); }

.nell {
  position: relative;
  align-self: flex-end;
  max-width: 88%;
  padding: 0.55rem 0.9rem;
  border-radius: 1.1rem 1.1rem 0.25rem 1.1rem;
  background: #fbe3d3;
  color: #44213a;
  font: 0.97rem/1.38 ui-rounded, var(--font-sans);
  animation-delay: 0.25s;
}

.you { position: relative; align-self: flex-start; max-width: 88%; padding: 0.5rem 0.9rem; border: 1px solid var(--edge); border-radius: 1.1rem 1.1rem 1.1rem 0.25rem; color: var(--lamp); font: 1.08rem/1.35 var(--font-story); }
.nell q { font: italic 1.08rem/1.3 var(--font-story); }

.reasons, .source { display: flex; flex-wrap: wrap; justify-content: flex-end; align-items: center; gap: 0.1rem 0.5rem; color: var(--hush); font-size: 0.8rem; }
.reasons strong { color: var(--rose); }
.reasons.accepted strong { color: var(--mint); }

.hearts { display: inline-flex; flex: none; gap: 0.1em; color: #5c5990; }
.hearts .full { color: var(--rose); fill: currentColor; }

.dark-room { display: flex; flex-direction: column; gap: 1rem; margin-block: auto; }
.dark-room .nell { background: #34356b; color: var(--cream); font-size: 1.15rem; scroll-margin: 0.5rem; animation: appear 1.2s 0.4s backwards; }

/* The last night, and the morning after. */

.source { margin-top: -0.45rem; }
.source.her-own { color: var(--mint); }
.taken-from { margin-top: 0.5rem; color: var(--lamp); font-size: 1.05rem; font-style: italic; font-weight: 400; }
.outcome { color: var(--lamp); font-size: 1.9rem; font-style: italic; font-weight: 400; line-height: 1.1; }
.then-and-now { display: grid; grid-template-columns: 1fr 1fr; gap: 0.6rem; }
.then-and-now figure { margin: 0.4rem 0 0; }
.then-and-now figcaption { margin-top: 0.3rem; color: var(--hush); font-size: 0.8rem; text-align: center; }
.who { display: grid; gap: 0.4rem; }
.who strong { color: var(--lamp); }
.who small { margin-top: -0.35rem; color: var(--hush); font: 0.85rem/1.4 var(--font-sans); }
.who .found { color: var(--mint); }
.needed { display: flex; flex-direction: column; gap: 0.5rem; margin: 0; }
.needed > div { display: block; padding-left: 0.7rem; border-left: 3px solid var(--edge); }
.needed > [data-progress=first_step] { border-color: var(--lamp); }
.needed > [data-progress=whole_way] { border-color: var(--mint); }
.needed dt { color: var(--cream); font: 1.05rem/1.3 var(--font-story); }
.needed dd { margin: 0; color: var(--hush); font-size: 0.85rem; }

/* What you can say next. */

.question { display: flex; justify-content: space-between; align-items: center; gap: 1rem; }
.question h3 { color: var(--lamp); font-size: 1.2rem; font-style: italic; font-weight: 400; }

/* A name that's too wide for its place is broken. */
.choice, .question h3 { overflow-wrap: anywhere; }

.outlook { display: flex; flex-wrap: wrap; align-items: center; gap: 0 0.35rem; color: var(--hush); font-size: 0.8rem; line-height: 1.2; }
.outlook .curious { margin-left: auto; color: var(--mint); }
.outlook .clinging { margin-left: auto; color: var(--rose); }

.choices { display: grid; grid-template-columns: repeat(3, minmax(0, 1fr)); gap: 0.45rem; }

.choice {
  display: flex;
  flex-direction: column;
  justify-content: center;
  align-items: center;
  gap: 0.1rem;
  min-height: 3.6rem;
  padding: 0.4rem;
  border: 1px solid var(--edge);
  border-radius: 0.7rem;
  background: var(--raised);
  color: var(--cream);
  font: 1rem/1.12 var(--font-story);
  text-align: center;
  white-space: pre-wrap;
  transition: border-color 0.15s;
}

.choice:hover { border-color: var(--cream); }
.choice small { color: var(--hush); font: 0.72rem var(--font-sans); }
.choice[data-kind=usual] { border-color: var(--lamp); background: #463850; }
.choice[data-kind=usual] small { color: var(--lamp); }
.choice[data-kind=her_idea] { border-color: var(--mint); }
.choice[data-kind=her_idea] small { color: var(--mint); }
.choice[data-kind=big] { border-style: dashed; background: none; }
.choice:disabled { border-color: var(--raised); background: none; color: var(--hush); opacity: 1; }
.choices.pair { grid-template-columns: repeat(2, minmax(0, 1fr)); }
.rest, .back { justify-self: center; min-height: 1.75rem; color: var(--lamp); font-size: 0.9rem; }

.closed { color: var(--hush); font-size: 0.85rem; line-height: 1.3; text-align: center; }
.picker { display: grid; gap: inherit; }
.back { flex: none; }
s { text-decoration-color: var(--rose); }

/* Dialogs. Each opens below the unsaved notice, where the browser can tell how high that is. */

@supports (anchor-name: --unsaved) {
  body:has(.unsaved) { --notice: anchor-size(--unsaved height); }
}

dialog { --background: var(--night); --popover: var(--night); --border: var(--edge); background: var(--night); color: var(--cream); }
dialog, dialog::backdrop { top: var(--notice, 0px); }
dialog.naming { width: min(24rem, 100vw - 1.5rem); max-width: none; max-height: calc(100% - 2rem - var(--notice, 0px)); padding: 1rem; }

/* The sheet sets its own height, inline. */
dialog.notebook { width: min(34rem, 100vw); max-width: none; height: calc(100% - var(--notice, 0px)) !important; scrollbar-color: var(--edge) transparent; }

/* The question about forgetting a game keeps above "Begin again" and "Start over", so that tapping
   on in one spot can't answer it. It's centred between --above and --below. */
dialog.confirm {
  /* Those buttons can be in this much of the window's foot, so that's always kept clear. */
  --foot: 5.5rem;

  /* The top has as much again, for balance, but gives that up to leave the question this much. */
  --wanted-height: 16.5rem;

  /* In a very tall window "Start over" stays near the top, at the end of the advice. Centring the
     question in no more of the window than this keeps it above there too. */
  --deepest: 70rem;

  --above: clamp(var(--notice, 0px), 100dvh - var(--foot) - var(--wanted-height), var(--foot));
  --below: max(var(--foot), 100dvh - var(--deepest));
  inset-block: var(--above) var(--below);
  max-height: calc(100dvh - var(--above) - var(--below));
}

/* With large text they use all the width that they can. */
@container page (width < 17.5rem) {
  dialog { overflow-wrap: anywhere; }
  dialog.confirm, dialog.naming, dialog.notebook { padding: 0.75rem; }
  dialog.confirm { width: calc(100vw - 1rem); max-width: none; }
}

/* Giving a name. */

.offer { flex: none; min-height: 1.75rem; margin-block: -0.25rem; margin-left: auto; color: var(--hush); font-size: 0.8rem; }
.naming .choices { margin-block: 0.75rem; }
.naming [aria-pressed=true] { border-color: var(--lamp); background: #463850; }
.naming form { gap: 0.75rem; }
.naming input { font: 1.15rem var(--font-story); }
#complaint { color: var(--rose); font-size: 0.85rem; line-height: 1.3; }

/* The notebook. */

.tools { display: flex; margin-right: -0.5rem; }
.tools button { color: var(--hush); }
.notebook > header { display: flex; justify-content: space-between; align-items: center; }
.notebook article { display: flex; flex-direction: column; gap: 0.55rem; padding: 0.5rem 0 1.25rem; }
.notebook h3, .notebook dt { color: var(--lamp); font: italic 1.15rem var(--font-story); }
.notebook .line { font-size: 1rem; }
.notebook .taken-from { margin-block: 0.5rem 0; font: italic 1.05rem var(--font-story); }
.whos-who { font: 1.05rem/1.4 var(--font-story); }
.whos-who ul { margin: 0; padding: 0; list-style: none; }
.whos-who strong { color: var(--mint); }
.whos-who s, .whos-who small { color: var(--hush); }
.notebook dl { display: block; }
.notebook dd { margin: 0.15rem 0 1rem; color: var(--cream); font: 1.05rem/1.4 var(--font-story); }

/* A small window has smaller type and less padding. */
@media (max-width: 36rem), (max-height: 32rem) {
  .bedside > header { padding: 0.35rem 0.75rem 0.45rem 1rem; }
  .bedside > footer { gap: 0.35rem; padding: 0.5rem 1rem 0.6rem; }
  .bedside h2 { font-size: 1.15rem; }
  .bedside h2 small { font-size: 0.85rem; }
  .nights { gap: 0.25rem; margin-top: 0.15rem; }
  .nights i { width: 0.35rem; height: 0.35rem; }
  .words { gap: 0.55rem; padding: 0.75rem 1rem; }
  .welcome { font-size: 1.08rem; }
  .line, .attempt, .today, .who, .question h3 { font-size: 1rem; }
  .nell { font-size: 0.9rem; }
  .dark-room { gap: 0.55rem; }
  .dark-room .nell { font-size: 1rem; }
  .choices { gap: 0.3rem; }
  .choice { min-height: 2.9rem; padding: 0.2rem; font-size: 0.88rem; }
}

/* Only large text makes a phone this few rems wide. Rows wrap, and the story keeps four lines. */
@container page (width < 17.5rem) {
  .bedside > header { flex-wrap: wrap; padding-inline: 0.6rem; }
  .bedside > footer, .picker { grid-template-columns: minmax(0, 1fr); }
  .bedside > footer, .words { padding-inline: 0.6rem; }
  .words { contain: size; min-height: 7.5rem; }
  .bedside { overflow-wrap: anywhere; }
  .bedside button { height: auto; max-width: 100%; white-space: pre-wrap; }
  .tools { margin-inline: -0.5rem 0; }

  .question { flex-wrap: wrap; gap: 0.25rem 0.75rem; }
  .choices { grid-template-columns: repeat(2, minmax(0, 1fr)); }
  .button-row { flex-wrap: wrap; }
  .button-row button { flex-basis: 9rem; }
  .then-and-now { grid-template-columns: 1fr; }
  .notebook > header button { margin-right: 0; }
  .notebook [role=tablist] { flex-wrap: wrap; row-gap: 0; }
}

@media (prefers-reduced-motion: reduce) {
  *, ::before, ::after { animation: none !important; transition: none !important; }
}
