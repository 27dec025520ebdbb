.last-flood { min-height: 1lh; margin: 0 }
