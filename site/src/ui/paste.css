.paste { width: min(42rem, 100vw - 1.5rem); max-width: none; --code-max-height: 40vh }
.stack { --gap: 0.7rem; padding: 0; border: 0 }
.syntax { display: grid; grid-template-columns: repeat(auto-fit, minmax(15rem, 1fr)); gap: 0.3rem }
.syntax p { grid-column: 1 / -1; margin: 0.2rem 0 0 }
