.doorway { display: grid; align-items: center; gap: 2rem 4rem; max-width: 68rem; margin-inline: auto; padding: 2rem 1rem }
h1 { font-size: clamp(1.5rem, 3.2vw, 2.4rem); line-height: 1.15 }

@media (width >= 56rem) {
  .doorway { grid-template-columns: 1fr 24rem; min-height: 92dvh; padding-inline: 2rem }
}
