.frame { width: min(36rem, 100vw - 1.5rem) }
h2 { margin: 0 }

/* A new roof's form is taller than most windows, and Enter sends it from any field. */
.tall .alert { position: sticky; bottom: 0 }
