Felix est le mari de Carmen.
Freya est la fille de Carmen.
Jade est la sœur de la belle-mère de Carmen.
Jonas est le beau-frère de Carmen.
Lucy est la cousine issue de germains de la fille de Carmen.
Marco est le cousin du mari de Carmen.
Mei est la grand-mère du mari de Carmen.
Nora est la cousine du mari de Carmen.
Omar est le beau-père de Carmen.
Oscar est le mari de la cousine du mari de Carmen.
Pablo est l'oncle du mari de Carmen.
Ruth est la belle-mère de Carmen.
Tess est la sœur de la belle-mère de Carmen.
Theo est le cousin issu de germains de la fille de Carmen.
Zack est le grand-père du mari de Carmen.

Carmen est la femme de Felix.
Freya est la fille de Felix.
Jade est la tante de Felix.
Jonas est le frère de Felix.
Lucy est la fille de la cousine de Felix.
Marco est le cousin de Felix.
Mei est la grand-mère de Felix.
Nora est la cousine de Felix.
Omar est le père de Felix.
Oscar est le mari de la cousine de Felix.
Pablo est l'oncle de Felix.
Ruth est la mère de Felix.
Tess est la tante de Felix.
Theo est le fils de la cousine de Felix.
Zack est le grand-père de Felix.

Carmen est la mère de Freya.
Felix est le père de Freya.
Jade est la grand-tante de Freya.
Jonas est l'oncle de Freya.
Lucy est la cousine issue de germains de Freya.
Marco est le cousin du père de Freya.
Mei est l'arrière-grand-mère de Freya.
Nora est la cousine du père de Freya.
Omar est le grand-père de Freya.
Oscar est le père de la cousine issue de germains de Freya.
Pablo est le grand-oncle de Freya.
Ruth est la grand-mère de Freya.
Tess est la grand-tante de Freya.
Theo est le cousin issu de germains de Freya.
Zack est l'arrière-grand-père de Freya.

Carmen est la belle-fille de la sœur de Jade.
Felix est le neveu de Jade.
Freya est la petite-nièce de Jade.
Jonas est le neveu de Jade.
Lucy est la petite-nièce de Jade.
Marco est le neveu de Jade.
Mei est la mère de Jade.
Nora est la nièce de Jade.
Omar est le beau-frère de Jade.
Oscar est le gendre de la sœur de Jade.
Pablo est le beau-frère de Jade.
Ruth est la sœur de Jade.
Tess est la sœur de Jade.
Theo est le petit-neveu de Jade.
Zack est le père de Jade.

Carmen est la belle-sœur de Jonas.
Felix est le frère de Jonas.
Freya est la nièce de Jonas.
Jade est la tante de Jonas.
Lucy est la fille de la cousine de Jonas.
Marco est le cousin de Jonas.
Mei est la grand-mère de Jonas.
Nora est la cousine de Jonas.
Omar est le père de Jonas.
Oscar est le mari de la cousine de Jonas.
Pablo est l'oncle de Jonas.
Ruth est la mère de Jonas.
Tess est la tante de Jonas.
Theo est le fils de la cousine de Jonas.
Zack est le grand-père de Jonas.

Carmen est la mère de la cousine issue de germains de Lucy.
Felix est le cousin de la mère de Lucy.
Freya est la cousine issue de germains de Lucy.
Jade est la grand-tante de Lucy.
Jonas est le cousin de la mère de Lucy.
Marco est l'oncle de Lucy.
Mei est l'arrière-grand-mère de Lucy.
Nora est la mère de Lucy.
Omar est le grand-oncle de Lucy.
Oscar est le père de Lucy.
Pablo est le grand-père de Lucy.
Ruth est la grand-tante de Lucy.
Tess est la grand-mère de Lucy.
Theo est le frère de Lucy.
Zack est l'arrière-grand-père de Lucy.

Carmen est la femme du cousin de Marco.
Felix est le cousin de Marco.
Freya est la fille du cousin de Marco.
Jade est la tante de Marco.
Jonas est le cousin de Marco.
Lucy est la nièce de Marco.
Mei est la grand-mère de Marco.
Nora est la sœur de Marco.
Omar est l'oncle de Marco.
Oscar est le beau-frère de Marco.
Pablo est le père de Marco.
Ruth est la tante de Marco.
Tess est la mère de Marco.
Theo est le neveu de Marco.
Zack est le grand-père de Marco.

Carmen est la femme du petit-fils de Mei.
Felix est le petit-fils de Mei.
Freya est l'arrière-petite-fille de Mei.
Jade est la fille de Mei.
Jonas est le petit-fils de Mei.
Lucy est l'arrière-petite-fille de Mei.
Marco est le petit-fils de Mei.
Nora est la petite-fille de Mei.
Omar est le gendre de Mei.
Oscar est le mari de la petite-fille de Mei.
Pablo est le gendre de Mei.
Ruth est la fille de Mei.
Tess est la fille de Mei.
Theo est l'arrière-petit-fils de Mei.
Zack est le mari de Mei.

Carmen est la femme du cousin de Nora.
Felix est le cousin de Nora.
Freya est la fille du cousin de Nora.
Jade est la tante de Nora.
Jonas est le cousin de Nora.
Lucy est la fille de Nora.
Marco est le frère de Nora.
Mei est la grand-mère de Nora.
Omar est l'oncle de Nora.
Oscar est le mari de Nora.
Pablo est le père de Nora.
Ruth est la tante de Nora.
Tess est la mère de Nora.
Theo est le fils de Nora.
Zack est le grand-père de Nora.

Carmen est la belle-fille d'Omar.
Felix est le fils d'Omar.
Freya est la petite-fille d'Omar.
Jade est la belle-sœur d'Omar.
Jonas est le fils d'Omar.
Lucy est la petite-nièce d'Omar.
Marco est le neveu d'Omar.
Mei est la belle-mère d'Omar.
Nora est la nièce d'Omar.
Oscar est le mari de la nièce d'Omar.
Pablo est le mari de la belle-sœur d'Omar.
Ruth est la femme d'Omar.
Tess est la belle-sœur d'Omar.
Theo est le petit-neveu d'Omar.
Zack est le beau-père d'Omar.

Carmen est la femme du cousin de la femme d'Oscar.
Felix est le cousin de la femme d'Oscar.
Freya est la cousine issue de germains de la fille d'Oscar.
Jade est la sœur de la belle-mère d'Oscar.
Jonas est le cousin de la femme d'Oscar.
Lucy est la fille d'Oscar.
Marco est le beau-frère d'Oscar.
Mei est la grand-mère de la femme d'Oscar.
Nora est la femme d'Oscar.
Omar est l'oncle de la femme d'Oscar.
Pablo est le beau-père d'Oscar.
Ruth est la sœur de la belle-mère d'Oscar.
Tess est la belle-mère d'Oscar.
Theo est le fils d'Oscar.
Zack est le grand-père de la femme d'Oscar.

Carmen est la femme du neveu de Pablo.
Felix est le neveu de Pablo.
Freya est la petite-nièce de Pablo.
Jade est la belle-sœur de Pablo.
Jonas est le neveu de Pablo.
Lucy est la petite-fille de Pablo.
Marco est le fils de Pablo.
Mei est la belle-mère de Pablo.
Nora est la fille de Pablo.
Omar est le mari de la belle-sœur de Pablo.
Oscar est le gendre de Pablo.
Ruth est la belle-sœur de Pablo.
Tess est la femme de Pablo.
Theo est le petit-fils de Pablo.
Zack est le beau-père de Pablo.

Carmen est la belle-fille de Ruth.
Felix est le fils de Ruth.
Freya est la petite-fille de Ruth.
Jade est la sœur de Ruth.
Jonas est le fils de Ruth.
Lucy est la petite-nièce de Ruth.
Marco est le neveu de Ruth.
Mei est la mère de Ruth.
Nora est la nièce de Ruth.
Omar est le mari de Ruth.
Oscar est le gendre de la sœur de Ruth.
Pablo est le beau-frère de Ruth.
Tess est la sœur de Ruth.
Theo est le petit-neveu de Ruth.
Zack est le père de Ruth.

Carmen est la belle-fille de la sœur de Tess.
Felix est le neveu de Tess.
Freya est la petite-nièce de Tess.
Jade est la sœur de Tess.
Jonas est le neveu de Tess.
Lucy est la petite-fille de Tess.
Marco est le fils de Tess.
Mei est la mère de Tess.
Nora est la fille de Tess.
Omar est le beau-frère de Tess.
Oscar est le gendre de Tess.
Pablo est le mari de Tess.
Ruth est la sœur de Tess.
Theo est le petit-fils de Tess.
Zack est le père de Tess.

Carmen est la mère de la cousine issue de germains de Theo.
Felix est le cousin de la mère de Theo.
Freya est la cousine issue de germains de Theo.
Jade est la grand-tante de Theo.
Jonas est le cousin de la mère de Theo.
Lucy est la sœur de Theo.
Marco est l'oncle de Theo.
Mei est l'arrière-grand-mère de Theo.
Nora est la mère de Theo.
Omar est le grand-oncle de Theo.
Oscar est le père de Theo.
Pablo est le grand-père de Theo.
Ruth est la grand-tante de Theo.
Tess est la grand-mère de Theo.
Zack est l'arrière-grand-père de Theo.

Carmen est la femme du petit-fils de Zack.
Felix est le petit-fils de Zack.
Freya est l'arrière-petite-fille de Zack.
Jade est la fille de Zack.
Jonas est le petit-fils de Zack.
Lucy est l'arrière-petite-fille de Zack.
Marco est le petit-fils de Zack.
Mei est la femme de Zack.
Nora est la petite-fille de Zack.
Omar est le gendre de Zack.
Oscar est le mari de la petite-fille de Zack.
Pablo est le gendre de Zack.
Ruth est la fille de Zack.
Tess est la fille de Zack.
Theo est l'arrière-petit-fils de Zack.
