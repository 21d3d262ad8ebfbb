.editor { max-width: none }
