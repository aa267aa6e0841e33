.passage {
  margin: 0;
  outline: 0;
  font: clamp(1.25rem, 2.2vw, 1.55rem) / 1.75 var(--font-heading);
  white-space: pre-wrap;
  overflow-wrap: anywhere;
  user-select: none;
  -webkit-user-select: none;
}

span { padding-block: 0.14em; transition: background-color 0.12s; }

.word { cursor: pointer; touch-action: manipulation; }

@media (hover: hover) {
  .pen-feature .word.ink-plain:hover { background: color-mix(in oklab, var(--feature-soft) 55%, transparent); }
  .pen-judgment .word.ink-plain:hover { background: color-mix(in oklab, var(--judgment-soft) 55%, transparent); }
}

.ink-feature, .ink-draft_feature { background: var(--feature-soft); }
.ink-draft_judgment { background: var(--judgment-soft); }
.ink-praise { background: var(--praise-soft); }
.ink-complaint { background: var(--complaint-soft); }

.named { box-shadow: inset 0 -3px var(--star); }
