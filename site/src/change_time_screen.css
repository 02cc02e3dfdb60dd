.new-time { width: 100%; max-width: 38rem; margin-inline: auto; gap: 1rem }
#present { margin: 0 }
