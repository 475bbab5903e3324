@import "stet/look";

@palette { color: #22593f; gray: warm }

:root {
  --font-heading: "Iowan Old Style", "Palatino Linotype", Palatino, Georgia, "Liberation Serif", serif;
  --desk: light-dark(#f1e9d6, #191c18);
  --paper: light-dark(#fffcf2, #23271f);
  --background: var(--paper);
  --rule: light-dark(#dfd8bf, #3b4034);
  --heavy-rule: light-dark(#a9a283, #676d58);
  --highlighter: light-dark(rgb(250 208 70 / 0.38), rgb(250 208 70 / 0.2));
  --trouble: light-dark(#cf2a27, #ff7b72);
  --dog: light-dark(#8b3fa8, #d9a3f0);
}

.express { --kind: light-dark(#1f5fb4, #7db3ff); }
.local { --kind: light-dark(#24793f, #6fd08c); }
.goods { --kind: light-dark(#96570f, #e5ab5c); }

.certain { --tone: var(--foreground); }
.possible { --tone: var(--dog); }
.ruled_out { --tone: var(--trouble); }

body { background: var(--desk); }
main { display: grid; grid-template-columns: minmax(0, 1fr); gap: 12px; max-width: 1440px; margin: 0 auto; padding: 10px 20px 40px; }

.masthead { display: flex; flex-wrap: wrap; align-items: center; gap: 4px 16px; }
.masthead h1 { margin: 0; font-size: 1.7rem; color: var(--primary-text); }

.lineside, .panel { background: var(--paper); border: 1px solid var(--border); border-radius: 12px; }
.lineside { overflow: hidden; }
.panel { display: grid; grid-template-columns: minmax(0, 1fr); align-content: start; gap: 8px; padding: 12px 14px; }
.panel h2 { margin: 0; font: 700 1.2rem var(--font-heading); }
.panel > header { display: flex; align-items: center; gap: 2px; }
.panel > header h2 { flex: 1; }
.kind { color: var(--kind); font-weight: 700; }
.panel p { margin: 0; }

.desk { display: grid; grid-template: auto 1fr / minmax(0, 1fr) 330px; align-items: start; gap: 12px; }
.desk aside { grid-row: span 2; display: grid; grid-template-columns: minmax(0, 1fr); gap: 8px; outline: none; }

.bar { display: flex; flex-flow: row wrap; align-items: center; gap: 8px 12px; max-width: none; min-height: 54px; padding: 8px 14px; }
.bar label { display: flex; align-items: center; gap: 8px; font-weight: 400; white-space: nowrap; }
.bar button { align-self: center; }
.bar select { width: auto; }
.bar .day { font: 700 1.3rem var(--font-heading); }

.announcement { text-align: center; }
.announcement > button { align-self: center; justify-self: center; }
.announcement .row { justify-content: center; }
dialog { background: var(--paper); }
dialog h2 { color: var(--primary-text); font: 700 1.6rem var(--font-heading); }

@media (max-width: 1000px) {
  .desk { grid-template: none / minmax(0, 1fr); }
  .desk aside { grid-row: auto; }
}

@media (max-width: 600px) {
  main { padding-inline: 8px; }
  .masthead h1 { font-size: 1.4rem; }
  .masthead .row { margin-inline: -10px auto; }
  .bar button { flex: 1 0 auto; }
}
