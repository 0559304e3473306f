.pupils { transition: translate 250ms }
.glancing { translate: -2px -0.5px }
