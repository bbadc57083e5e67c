Hélène est la femme de Luc.
Émile est le neveu de Luc.
Inès est la belle-sœur de Luc.
Yvonne est la mère de Luc.
Henri est le neveu de Luc.
Éloïse est la nièce de Luc.
Manon est la sœur de Luc.
Anaïs est la fille de Luc.
Sofia est la sœur de Luc.
Theo est le père de Luc.
Yusuf est le frère de Luc.

Luc est le mari de Hélène.
Émile est le neveu de Hélène.
Inès est la femme du beau-frère de Hélène.
Yvonne est la belle-mère de Hélène.
Henri est le neveu de Hélène.
Éloïse est la nièce de Hélène.
Manon est la belle-sœur de Hélène.
Anaïs est la fille de Hélène.
Sofia est la belle-sœur de Hélène.
Theo est le beau-père de Hélène.
Yusuf est le beau-frère de Hélène.

Luc est l'oncle d'Émile.
Hélène est la tante d'Émile.
Inès est la mère d'Émile.
Yvonne est la grand-mère d'Émile.
Henri est le frère d'Émile.
Éloïse est la sœur d'Émile.
Manon est la tante d'Émile.
Anaïs est la cousine d'Émile.
Sofia est la tante d'Émile.
Theo est le grand-père d'Émile.
Yusuf est le père d'Émile.

Luc est le beau-frère d'Inès.
Hélène est la femme du beau-frère d'Inès.
Émile est le fils d'Inès.
Yvonne est la belle-mère d'Inès.
Henri est le fils d'Inès.
Éloïse est la fille d'Inès.
Manon est la belle-sœur d'Inès.
Anaïs est la nièce d'Inès.
Sofia est la belle-sœur d'Inès.
Theo est le beau-père d'Inès.
Yusuf est le mari d'Inès.

Luc est le fils de Yvonne.
Hélène est la belle-fille de Yvonne.
Émile est le petit-fils de Yvonne.
Inès est la belle-fille de Yvonne.
Henri est le petit-fils de Yvonne.
Éloïse est la petite-fille de Yvonne.
Manon est la fille de Yvonne.
Anaïs est la petite-fille de Yvonne.
Sofia est la fille de Yvonne.
Theo est le mari de Yvonne.
Yusuf est le fils de Yvonne.

Luc est l'oncle de Henri.
Hélène est la tante de Henri.
Émile est le frère de Henri.
Inès est la mère de Henri.
Yvonne est la grand-mère de Henri.
Éloïse est la sœur de Henri.
Manon est la tante de Henri.
Anaïs est la cousine de Henri.
Sofia est la tante de Henri.
Theo est le grand-père de Henri.
Yusuf est le père de Henri.

Luc est l'oncle d'Éloïse.
Hélène est la tante d'Éloïse.
Émile est le frère d'Éloïse.
Inès est la mère d'Éloïse.
Yvonne est la grand-mère d'Éloïse.
Henri est le frère d'Éloïse.
Manon est la tante d'Éloïse.
Anaïs est la cousine d'Éloïse.
Sofia est la tante d'Éloïse.
Theo est le grand-père d'Éloïse.
Yusuf est le père d'Éloïse.

Luc est le frère de Manon.
Hélène est la belle-sœur de Manon.
Émile est le neveu de Manon.
Inès est la belle-sœur de Manon.
Yvonne est la mère de Manon.
Henri est le neveu de Manon.
Éloïse est la nièce de Manon.
Anaïs est la nièce de Manon.
Sofia est la sœur de Manon.
Theo est le père de Manon.
Yusuf est le frère de Manon.

Luc est le père d'Anaïs.
Hélène est la mère d'Anaïs.
Émile est le cousin d'Anaïs.
Inès est la tante d'Anaïs.
Yvonne est la grand-mère d'Anaïs.
Henri est le cousin d'Anaïs.
Éloïse est la cousine d'Anaïs.
Manon est la tante d'Anaïs.
Sofia est la tante d'Anaïs.
Theo est le grand-père d'Anaïs.
Yusuf est l'oncle d'Anaïs.

Luc est le frère de Sofia.
Hélène est la belle-sœur de Sofia.
Émile est le neveu de Sofia.
Inès est la belle-sœur de Sofia.
Yvonne est la mère de Sofia.
Henri est le neveu de Sofia.
Éloïse est la nièce de Sofia.
Manon est la sœur de Sofia.
Anaïs est la nièce de Sofia.
Theo est le père de Sofia.
Yusuf est le frère de Sofia.

Luc est le fils de Theo.
Hélène est la belle-fille de Theo.
Émile est le petit-fils de Theo.
Inès est la belle-fille de Theo.
Yvonne est la femme de Theo.
Henri est le petit-fils de Theo.
Éloïse est la petite-fille de Theo.
Manon est la fille de Theo.
Anaïs est la petite-fille de Theo.
Sofia est la fille de Theo.
Yusuf est le fils de Theo.

Luc est le frère de Yusuf.
Hélène est la belle-sœur de Yusuf.
Émile est le fils de Yusuf.
Inès est la femme de Yusuf.
Yvonne est la mère de Yusuf.
Henri est le fils de Yusuf.
Éloïse est la fille de Yusuf.
Manon est la sœur de Yusuf.
Anaïs est la nièce de Yusuf.
Sofia est la sœur de Yusuf.
Theo est le père de Yusuf.
