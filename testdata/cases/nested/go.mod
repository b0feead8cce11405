module cases/nested
