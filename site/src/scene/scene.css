.scene { position: relative; }
svg { display: block; width: 100%; min-height: 170px; }

.spring { --zenith: #92c8ea; --haze: #eaf5ee; --hills: #93bf78; --grass: #a9cf7c; --leaves: #5d9e55; --fruit: #fbd3df; }
.summer { --zenith: #62b1ea; --haze: #dcf1fa; --hills: #76a857; --grass: #93bd5b; --leaves: #367640; --fruit: #c4dd62; }
.harvest { --zenith: #9dbfd6; --haze: #fbe6bd; --hills: #d8b45e; --grass: #b5b765; --leaves: #c5742f; --fruit: #a5231d; }

.way { position: absolute; bottom: 1px; left: 10px; color: #4b3d1e; font: italic 0.85rem/1.2 var(--font-heading); }
.way.down { left: auto; right: 10px; }

.clock {
  position: absolute; top: 10px; left: 12px; padding: 2px 12px;
  border: 2px solid #fbf3dc; border-radius: 8px; background: #22593f; color: #fbf3dc;
  font: 700 1.4rem var(--font-heading); font-variant-numeric: tabular-nums lining-nums;
}

@media (max-width: 700px) {
  .way.down { display: none; }
}
