/* Its height doesn't follow its words, or the chart would move under a drag that changes them. */
.coach {
  display: flex; align-items: center; gap: 8px; height: 2.7rem; margin: 0; padding: 0 14px;
  border-bottom: 1px solid var(--rule); color: var(--dog); font: italic 1.04rem/1.15 var(--font-heading);
}
.coach span { color: var(--foreground); }

@media (max-width: 600px) {
  .coach { height: 4.2rem; font-size: 0.98rem; }
}
