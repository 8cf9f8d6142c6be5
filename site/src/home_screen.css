.home { align-items: start }
