.plot { cursor: crosshair }
