figure { margin: 0; }
svg { display: block; width: min(100%, 15rem); margin-inline: auto; }
.person { fill: var(--bystander); transition: fill 0.4s, opacity 0.4s; }
.fits, .partly-fits { fill: var(--source); }

.ring {
  fill: color-mix(in srgb, var(--source) 9%, transparent);
  stroke: var(--foreground);
  stroke-width: 0.6;
  stroke-dasharray: 2 1.6;
}

figcaption { text-align: center; font-size: 0.75rem; color: var(--muted-foreground); }
.shades { margin: 0; }

@media (prefers-reduced-motion: reduce) {
  .person { transition: none; }
}
