.answer li { align-items: baseline }
