/* A name can end an inline <bdi> early, or pile accents onto the next line. It can't leave a box. */
bdi { display: inline-block; max-width: 100%; white-space: normal; overflow: clip; overflow-clip-margin: .2em }
