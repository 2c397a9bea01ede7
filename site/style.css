@import "stet/look";

@palette { color: #f0b860; gray: warm }

:root {
  --night: #0d0b12;
  --panel: #17141d;
  --rule: #2e2836;
  --brass: #f0b860;
  --paper: #f3e9d8;
  --faint: #a99f93;
  --font-heading: "Iowan Old Style", "Palatino Linotype", Palatino, Georgia, "Liberation Serif", serif;
  --radius: 10px;
  --controls-height: 58px;
}

body {
  background: var(--night);
  color: var(--paper);
}

h1, h2 {
  margin: 0;
  font-family: var(--font-heading);
  font-weight: 400;
  letter-spacing: 0.01em;
}

dialog.confirm h2 {
  margin-bottom: 16px;
  font-size: 1.4rem;
}

.workshop {
  display: grid;
  grid-template: "header header" auto "main lantern" minmax(0, 1fr) / minmax(0, 1fr) clamp(250px, 25vw, 380px);
  gap: 12px 16px;
  max-width: 1700px;
  height: 100dvh;
  min-height: 560px;
  max-height: 1100px;
  margin: auto;
  padding: 12px 18px 16px;
  background: none;
  color: inherit;
}

.workshop > header {
  grid-area: header;
  display: flex;
  align-items: center;
  gap: 8px;
}

.workshop > header h1 {
  font-size: 1.6rem;
  white-space: nowrap;
}

.workshop > main {
  grid-area: main;
}

.bench {
  display: flex;
  flex-direction: column;
  gap: 10px;
  height: 100%;
  margin: 0;
  padding: 0;
}

.workshop > aside {
  grid-area: lantern;
  display: flex;
  flex-direction: column;
  gap: 10px;
}

.alcove {
  position: relative;
  flex: 1;
  min-height: 150px;
  overflow: hidden;
  border: 1px solid var(--rule);
  border-radius: 14px;
  background: #08060c;
}

canvas.lantern {
  position: absolute;
  inset: 0;
  width: 100%;
  height: 100%;
  cursor: grab;
  touch-action: pan-y;
  outline-offset: -4px;
}

.alcove > button {
  position: absolute;
  top: 10px;
  right: 10px;
}

/* A verdict and a spent block both fade in. */
@keyframes appear {
  from { opacity: 0; }
}

.dialogs {
  display: contents;
}

/* The title and the finale each fill the window, with a lantern beside some words. */
dialog.showcase {
  display: grid;
  grid-template: minmax(0, 1fr) / minmax(0, 3fr) minmax(22rem, 2fr);
  gap: 0;
  width: 100vw;
  max-width: none;
  height: 100dvh;
  max-height: none;
  margin: 0;
  padding: 0;
  border: 0;
  border-radius: 0;
  background: #08060c;
  color: var(--paper);
}

dialog.showcase.editor {
  grid-template-columns: minmax(0, 1fr) minmax(28rem, 1fr);
}

/* A canvas that has no room isn't drawn, so the bench costs nothing while it's covered. */
.workshop:has(.showcase) :is(main, aside) canvas {
  display: none;
}

.display {
  position: relative;
  margin: 0;
  mask-image: linear-gradient(to right, transparent, black 6%, black 94%, transparent);
}

.placard {
  display: flex;
  flex-direction: column;
  justify-content: safe center;
  gap: 16px;
  max-width: 34rem;
  margin: 0;
  padding: 24px 40px 24px 8px;
  overflow: auto;
}

.placard h2 {
  font-size: clamp(2.2rem, 4.6vw, 4rem);
  line-height: 1.05;
  overflow-wrap: anywhere;
}

.placard p {
  margin: 0;
  color: var(--faint);
}

.placard .lead {
  color: var(--paper);
  font: 1.25rem / 1.35 var(--font-heading);
}

.placard button {
  height: 44px;
  padding-inline: 18px;
}

@media (width < 860px) and (orientation: portrait) {
  dialog.showcase {
    grid-template: minmax(170px, 1fr) minmax(0, auto) / minmax(0, 1fr);
  }

  dialog.showcase.editor {
    grid-template: minmax(170px, 1fr) minmax(0, 2fr) / minmax(0, 40rem);
    justify-content: center;
  }

  .placard {
    gap: 10px;
    margin-inline: auto;
    padding: 0 20px 20px;
  }

  .placard .lead {
    font-size: 1.05rem;
  }
}

/* In a narrow or a short window the bench fills the first screenful, and the lantern is under it.
   The bench's height is the window's, less the header above it and a strip below it, which shows
   that there's more to scroll to. src/shelf.css places the tabs within the header. */
@media (width < 860px), (height < 500px) {
  .workshop {
    --bench-height: max(100svh - var(--above-bench) - var(--below-bench), var(--least-bench));

    grid-template: "header" auto "main" var(--bench-height) "lantern" auto / minmax(0, 1fr);
    height: auto;
    max-height: none;
  }
}

@media (width < 860px) {
  .workshop {
    --above-bench: 90px; /* The title's row and the tabs' row, with the padding and the gap. */
    --below-bench: 110px; /* Room for two rows of panes, and the top of the stock. */
    --least-bench: 440px;

    padding: 8px 10px 16px;
  }

  .workshop > header {
    flex-wrap: wrap;
    gap: 0 4px;
  }

  .workshop > header h1 {
    flex: 1;
    font-size: 1.35rem;
  }

  .alcove {
    flex: none;
    order: 1;
    height: 400px;
  }
}

@media (width < 600px) {
  :root {
    --controls-height: 106px;
  }
}

@media (height < 500px) {
  :root {
    --controls-height: 44px;
  }

  .workshop {
    --above-bench: 76px; /* The same two rows, with less padding and a smaller gap. */
    --below-bench: 18px; /* Just the top edge of what comes next. */
    --least-bench: 300px;

    gap: 4px;
    padding-top: 2px;
  }

  .bench {
    gap: 4px;
  }
}

/* A phone on its side has room for just one row over the bench. */
@media (height < 500px) and (width >= 540px) {
  .workshop {
    --above-bench: 44px; /* The one row that the title and the tabs share, with padding and gap. */
  }

  .workshop > header {
    flex-wrap: nowrap;
  }
}

/* The title takes two lines there, to leave the tabs their room. */
@media (height < 500px) and (540px <= width < 640px) {
  .workshop > header h1 {
    flex: 0 0 4em;
    font-size: 1rem;
    line-height: 1.1;
    white-space: normal;
  }
}
