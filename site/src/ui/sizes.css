/* These are set close, to leave room for four warnings under them. */
section { --gap: 0.6rem }
label { gap: 0 }
