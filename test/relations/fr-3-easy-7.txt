Diego est le petit-fils d'Arthur.
Emil est le gendre d'Arthur.
Esme est la petite-fille d'Arthur.
Grace est la fille d'Arthur.
Luis est le petit-fils d'Arthur.
Max est le gendre d'Arthur.
Nora est la femme d'Arthur.
Olive est la fille d'Arthur.
Ruth est la petite-fille d'Arthur.

Arthur est le grand-père de Diego.
Emil est l'oncle de Diego.
Esme est la cousine de Diego.
Grace est la tante de Diego.
Luis est le frère de Diego.
Max est le père de Diego.
Nora est la grand-mère de Diego.
Olive est la mère de Diego.
Ruth est la sœur de Diego.

Arthur est le beau-père d'Emil.
Diego est le neveu d'Emil.
Esme est la fille d'Emil.
Grace est la femme d'Emil.
Luis est le neveu d'Emil.
Max est le mari de la belle-sœur d'Emil.
Nora est la belle-mère d'Emil.
Olive est la belle-sœur d'Emil.
Ruth est la nièce d'Emil.

Arthur est le grand-père d'Esme.
Diego est le cousin d'Esme.
Emil est le père d'Esme.
Grace est la mère d'Esme.
Luis est le cousin d'Esme.
Max est l'oncle d'Esme.
Nora est la grand-mère d'Esme.
Olive est la tante d'Esme.
Ruth est la cousine d'Esme.

Arthur est le père de Grace.
Diego est le neveu de Grace.
Emil est le mari de Grace.
Esme est la fille de Grace.
Luis est le neveu de Grace.
Max est le beau-frère de Grace.
Nora est la mère de Grace.
Olive est la sœur de Grace.
Ruth est la nièce de Grace.

Arthur est le grand-père de Luis.
Diego est le frère de Luis.
Emil est l'oncle de Luis.
Esme est la cousine de Luis.
Grace est la tante de Luis.
Max est le père de Luis.
Nora est la grand-mère de Luis.
Olive est la mère de Luis.
Ruth est la sœur de Luis.

Arthur est le beau-père de Max.
Diego est le fils de Max.
Emil est le mari de la belle-sœur de Max.
Esme est la nièce de Max.
Grace est la belle-sœur de Max.
Luis est le fils de Max.
Nora est la belle-mère de Max.
Olive est la femme de Max.
Ruth est la fille de Max.

Arthur est le mari de Nora.
Diego est le petit-fils de Nora.
Emil est le gendre de Nora.
Esme est la petite-fille de Nora.
Grace est la fille de Nora.
Luis est le petit-fils de Nora.
Max est le gendre de Nora.
Olive est la fille de Nora.
Ruth est la petite-fille de Nora.

Arthur est le père d'Olive.
Diego est le fils d'Olive.
Emil est le beau-frère d'Olive.
Esme est la nièce d'Olive.
Grace est la sœur d'Olive.
Luis est le fils d'Olive.
Max est le mari d'Olive.
Nora est la mère d'Olive.
Ruth est la fille d'Olive.

Arthur est le grand-père de Ruth.
Diego est le frère de Ruth.
Emil est l'oncle de Ruth.
Esme est la cousine de Ruth.
Grace est la tante de Ruth.
Luis est le frère de Ruth.
Max est le père de Ruth.
Nora est la grand-mère de Ruth.
Olive est la mère de Ruth.
