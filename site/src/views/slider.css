/* A sideways drag is the slider's, and any other is the page's. */
input { touch-action: pan-y pinch-zoom }
